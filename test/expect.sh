# A helper for all of the scripts.

# Checks that some text is in a file. That's the file out, unless a second argument names another.
expect_text() {
  file=${2:-out}
  grep -qF -- "$1" "$file" || { echo "expected '$1' in $file, but got: $(cat "$file")"; exit 1; }
}
