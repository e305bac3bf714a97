# n3 is lost for good, which blocks Ada's erasure until n3 is retired. The spare n4 takes its place.
set spares 1
elect n1
order 1 19.99 Ada Quill, 4 Elm Row
order 2 5.00 Bo Marsh, 9 Mill Lane
order 1 42.50 Ada Quill, 4 Elm Row
settle
crash n3
erase 1
settle
report

retire n3
admit n4
settle

# The erasure is complete, but n3's disk still holds her details.
destroy n3
report
