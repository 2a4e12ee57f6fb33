/* Advanced has more kinds than fit in a row. */
.segmented { flex-wrap: wrap; height: auto }
.segmented button { flex: 1 0 auto }
