# The Cupboard After the Sale

A library for Go that simulates shoppers, to separate a promotion's new sales from purchases that it borrowed from later weeks.
