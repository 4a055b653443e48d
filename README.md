# Grant Answers That Fit

A TCP drafting dialogue that assembles approved passages into answers within a funder's word limits.
