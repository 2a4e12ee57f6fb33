pub fn every_setup() -> List<Setup> {
  var setups: List<Setup> = [all_on, Setup { ..all_on, is_fuse_blown: true }]
  for switch in Switch.all { setups += setups.map(one => one.flipping(switch)) }
  for connector in Connector.all { setups += setups.map(one => one.toggling(connector)) }
  setups
}
