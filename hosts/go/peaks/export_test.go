package peaks

var RebalanceWithin = rebalanceWithin
