// Package cupboard simulates shoppers with and without a promotion, to show where its extra sales
// came from.
//
// Goods are counted in units, which are one measure for the whole study, such as grams or washes.
// Prices are for one pack, in the currency's smallest coin. Weeks and products count from 0.
// Percentages are from 0 to 100, and every other number but a seed is from 0 to a billion.
package cupboard

// A Study covers one category of goods, whose products are all substitutes for each other.
type Study struct {
	Products   []Product
	Prices     [][]int64 // The calendar without the promotion, as Prices[week][product].
	Promotion  []Offer
	Households []Household
	Costs      []int64 // What the shop pays for a pack of each product. If it's empty, all money is 0.
}

// A Product is one pack size of one brand.
type Product struct {
	Brand          string // Compared exactly, so "Acme" and "acme" are two brands.
	PackUnits      int64  // At least 1.
	ShelfLifeWeeks int64  // At least 1, which means that it only keeps for the week it's bought in.
}

// An Offer is a price for one product, from FirstWeek to LastWeek, including both.
// Where several prices apply, the lowest wins. A pack gets the largest Funding among the offers that
// have exactly the price paid.
//
// With MinPacks above 1, it's a multi-buy. The lowest price brings the smallest MinPacks among the
// offers that have it, but the regular price has no minimum. A household that has no room for the
// minimum can't buy that product in that week, and it doesn't wait for one that could never fit.
type Offer struct {
	Product             int
	FirstWeek, LastWeek int
	Price               int64
	Funding             int64  // What the supplier pays the shop for each pack that's sold at this price.
	MinPacks            int64  // The fewest packs that get this price on one trip. 0 and 1 mean no minimum.
	Sale                string // Offers with exactly the same name are one sale. An empty name is no sale.
}

// A Household is an invented shopper with a cupboard.
type Household struct {
	Seed             int64 // Decides its trips and its needs. Give each household a different one.
	CupboardUnits    int64
	OpeningStock     []Lot
	MinNeed, MaxNeed int64   // Each week it needs an amount in this range.
	ExtraUsePercent  int64   // How much more it uses, out of stock that's beyond its usual cover.
	TripPercent      int64   // The chance that it goes to the shop in any one week.
	CoverWeeks       int64   // The supply that it likes to have after a trip, counting that week.
	StockUpWeeks     int64   // How many more weeks' supply it buys for each 10% that it saves.
	SalePercent      int64   // The smallest saving that it thinks of as a sale.
	PatienceWeeks    int64   // The most weeks in a row that it goes without, to hold out for a sale that it expects.
	LearningPercent  int64   // How far its beliefs move toward what it sees. With 0, it never learns.
	Tastes           []Taste // One for each product.
}

// A Lot is goods that spoil in the same week.
type Lot struct {
	Units     int64
	WeeksLeft int64 // At least 1, which means that they only keep for week 0.
}

// A Taste is what a household thinks of one product.
type Taste struct {
	Worth       int64 // The most that it would pay for a pack. With 0, it never takes one.
	NormalPrice int64 // Its idea of a normal price, from before week 0.
}

// A Report compares the two runs. Its goods are in units, and its money is in coins.
type Report struct {
	Split                 Split             // The sum of the households' splits.
	Money                 Money             // The sum of the households' money.
	Households            []HouseholdReport // In the study's order.
	WeeksWithPromotion    []WeekTotals
	WeeksWithoutPromotion []WeekTotals
	Sales                 []SaleReport // In the order of their first offers. It's nil if no offer has a name.
}

// A Split says where a promotion's extra units came from:
//
//	ExtraUnits == Switching + Stockpiling + ExtraUse + Waste
//
// Each is a difference between the two runs, so any of them can be negative.
//
// A brand is promoted in a week when an offer for any of its products is below that product's regular
// price. In that week, every other brand is a rival, whatever offers it has in other weeks. A week
// with no such offer is a week with no offer.
type Split struct {
	ExtraUnits  int64 // What each week's promoted brands gained in that week.
	Switching   int64 // What each week's rivals lost in that week.
	Stockpiling int64 // What all brands lost in the weeks with no offer, plus StillStored.
	ExtraUse    int64
	Waste       int64
	StillStored int64 // The part of Stockpiling that's in the cupboard when the calendar ends.
}

// A Money says what a promotion earned or lost, in coins:
//
//	Margin == Gained - Switched - Borrowed - Discount + Funding
//
// Any of them can be negative. A pack's usual margin is that week's price in the run without, less
// its cost. Promoted brands and rivals are as in a Split. Stock left in cupboards has no value.
type Money struct {
	Takings  int64 // What shoppers paid in the run with, less the run without.
	Margin   int64 // Likewise, for each pack's price, less its cost, plus its funding.
	Gained   int64 // The packs that each week's promoted brands gained, at their usual margin.
	Switched int64 // The packs that each week's rivals lost, at their usual margin.
	Borrowed int64 // The packs lost in the weeks with no offer, at their usual margin.
	Discount int64 // For every pack in the run with, how far its price was below the run without's.
	Funding  int64 // What suppliers paid in the run with, less the run without.
}

// A SaleReport compares the whole promotion with the promotion without one sale, over all the
// households. Only the sale's own offers make a brand promoted, or a week one with an offer.
//
// Sales affect each other, so they needn't add up to the whole.
type SaleReport struct {
	Name  string
	Split Split
	Money Money
}

// A HouseholdReport compares one household's two runs.
type HouseholdReport struct {
	Split                           Split
	Money                           Money
	WithPromotion, WithoutPromotion Outcome
}

// An Outcome is how one run ended for a household.
type Outcome struct {
	Ledger   Ledger
	Outlooks []Outlook // One for each product.
}

// A Ledger has a household's totals for one run:
//
//	OpeningStock + Bought == Used + Wasted + ClosingStock
type Ledger struct {
	OpeningStock, Bought, Used, Wasted, ClosingStock int64
}

// An Outlook is what a household thinks of one product's price, as of its last trip.
type Outlook struct {
	NormalPrice  int64
	ExpectsSale  bool
	NextSaleWeek int // Only set if ExpectsSale is.
}

// WeekTotals is one week of one run, added up over the households.
type WeekTotals struct {
	Sold         []int64 // One for each product.
	Used, Wasted int64
	Stock        int64 // What's in the cupboards when the week ends.
	Takings      int64 // What shoppers paid.
	Margin       int64 // The takings, less what the packs cost, plus their funding.
}
