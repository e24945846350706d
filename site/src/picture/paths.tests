import ../rules/helpers { at, segment }

const bent = [segment(0, 0, 1, 2), segment(1, 2, 3, 0), segment(5, 0, 6, 2), segment(6, 2, 7, 0)]

expect outline(bent) == "M0 0L1 2L3 0M5 0L6 2L7 0"
expect panels(bent, 2) == "M0 0L1 2L3 0ZM5 0L6 2L7 0Z"
expect polyline([at(1, 2), at(-3, 4)]) == "M1 2L-3 4"
expect outline([]) == "" and polyline([]) == ""
