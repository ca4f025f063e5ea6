  8,0    0        1     0.000000000  4021  Q   R 1000 + 8 [fio]
  8,0    0        2     0.000001200  4021  G   R 1000 + 8 [fio]
  8,0    0        3     0.000004000  4021  D   R 1000 + 8 [fio]
  8,0    0        4     0.000180000     0  C   R 1000 + 8 [0]
  8,0    0        5     0.500000000  4021  Q   R 8192 + 512 [fio]
  8,0    0        6     0.500001000  4021  X   R 8192 / 8448 [fio]
  8,0    0        7     0.500002000  4021  G   R 8192 + 256 [fio]
  8,0    0        8     0.500003000  4021  G   R 8448 + 256 [fio]
  8,0    0        9     0.500005000  4021  Q   R 8704 + 8 [fio]
  8,0    0       10     0.500006000  4021  M   R 8704 + 8 [fio]
  8,0    0       11     0.500010000  4021  D   R 8192 + 256 [fio]
  8,0    0       12     0.500012000  4021  D   R 8448 + 264 [fio]
  8,0    0       13     0.500015000  4021  R   R 8448 + 264 [0]
  8,0    0       14     0.500400000     0  C   R 8192 + 256 [0]
  8,0    0       15     0.500420000   112  D   R 8448 + 264 [kworker/0:1H]
  8,0    0       16     0.620420000     0  C   R 8448 + 264 [0]
  8,0    0       17     1.000000000  4100  Q FWS [sync]
  8,0    0       18     1.000001000  4100  G FWS [sync]
  8,0    0       19     1.000010000   112  D  FN [kworker/0:1H]
  8,0    0       20     1.002000000  4021  Q   R 2000 + 8 [fio]
  8,0    0       21     1.002001000  4021  G   R 2000 + 8 [fio]
  8,0    0       22     1.045010000     0  C  FN 0 [0]
  8,0    0       23     1.045012000     0  C  WS 0 [0]
  8,0    0       24     1.045030000   112  D   R 2000 + 8 [kworker/0:1H]
  8,0    0       25     1.045230000     0  C   R 2000 + 8 [0]
  8,0    0       26     2.000000000  4021  Q   W 3000 + 8 [fio]
  8,0    0       27     2.000001000  4021  G   W 3000 + 8 [fio]
  8,0    0       28     2.000002000  4021  I   W 3000 + 8 [fio]
  8,0    0       29     2.018000000   112  D   W 3000 + 8 [kworker/0:1H]
  8,0    0       30     2.018090000     0  C   W 3000 + 8 [0]
