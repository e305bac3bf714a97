# n1 is cut off but still believes that it leads, and goes on taking Ada's orders after her erasure.
set nodes 5
elect n1
order 1 19.99 Ada Quill, 4 Elm Row
order 2 5.00 Bo Marsh, 9 Mill Lane
settle
isolate n1 n2
elect n3
erase 1
at n1 order 1 42.50 Ada Quill, 4 Elm Row
settle
report

heal
settle
report
