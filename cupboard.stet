// Simulates shoppers with and without a promotion, to show where its extra sales came from.
