package peaks

var (
	CallLibrary     = callLibrary
	RebalanceWithin = rebalanceWithin
)
