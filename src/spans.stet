// Stretches of time.
import ./nanos { Nanos }

pub data Span { start: Nanos, end: Nanos } where start <= end

pub fn Span.length(self) -> Nanos { @end - @start }

// The time that both have, unless there's none.
pub fn Span.shared_with(self, other: Span) -> Span? {
  (start, end) = (max(@start, other.start), min(@end, other.end))
  if start < end { Span { start, end } } else { none }
}

pub spec fn Span.has(self, moment: Int) -> Bool { @start <= moment < @end }

pub spec fn covers(spans: [Span], moment: Int) -> Bool {
  any span in spans { span.has(moment) }
}

// A list of spans that only grows. Its copies share what they have in common, so copying a long one
// costs no more than copying an empty one.
pub type Trail { last: Frozen<Link>? = none }

data Link { span: Span, earlier: Trail }

pub fn Trail.new() -> Trail { Trail {} }

pub fn Trail.plus(self, span: Span) -> Trail {
  Trail { last: Frozen.of(Link { span, earlier: self }) }
}

// In the order that they were added.
pub fn Trail.list(self) -> List<Span> {
  var all = List<Span>(), rest = self
  while rest.last is some(link) {
    all.push(link.span)
    rest = link.earlier
  }

  all.reverse()
  all
}

// The time that some spans cover, in which a moment counts once however many of them have it.
pub type Cover { pub readonly apart: List<Span> }
  claim every j in 0..@apart.size {
    every i in 0..j { @apart[i].end < @apart[j].start }
  }

pub spec fn Cover.has(self, moment: Int) -> Bool { covers(@apart, moment) }

pub spec fn Cover.has_all_of(self, span: Span) -> Bool {
  any each in @apart { each.start <= span.start and span.end <= each.end }
}

pub fn Cover.of(spans: [Span]) -> Cover {
  claim every moment: Int { result.has(moment) == covers(spans, moment) }

  in_order = spans.sorted_by(each => each.start)
  var apart = List<Span>()
  for index, span in in_order {
    invariant every kept in apart {
      every i in index..in_order.size { kept.start <= in_order[i].start }
    }

    invariant every moment: Int { covers(apart, moment) == covers(in_order[..index], moment) }

    if apart.last() is some(last) and span.start <= last.end {
      apart[apart.size - 1] = Span { start: last.start, end: max(last.end, span.end) }
    } else {
      apart.push(span)
    }
  }

  Cover { apart }
}
