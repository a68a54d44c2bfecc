package cupboard

import "testing"

func atLeast(packs int64, offer Offer) Offer {
	offer.MinPacks = packs
	return offer
}

// multiBuy has Birch at 160 in week 1, and a household that doesn't stock up of its own accord.
func multiBuy(minPacks int64) Study {
	study := twoBrands(atLeast(minPacks, offer(birch, 1, 160, 40)))
	study.Households[0].StockUpWeeks = 0
	return study
}

func TestBadMinPacksComesAfterBadFunding(t *testing.T) {
	study := multiBuy(-1)
	expectError(t, study, "cupboard: Promotion[0].MinPacks is -1, but must be from 0 to 1000000000")

	study.Promotion[0].Funding = -1
	expectError(t, study, "cupboard: Promotion[0].Funding is -1, but must be from 0 to 1000000000")
}
