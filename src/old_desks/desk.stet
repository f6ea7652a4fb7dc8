// The files in this folder bring a desk that an earlier release saved up to date. They change
// nothing on a desk of today's, so you can skip them. Each is a part of the module of its name.
//
// It takes two stages. As desk.bin is decoded, each old type is converted by its `upgraded`. Then
// `repair_if_old` adds the holds and the corrections that the earlier release would have missed.
part of desk

// This runs at every read. A hold that it adds gets the same id each time, until the desk is saved.
pub fn Desk.repair_if_old(edit self) {
  claim @waits_for_editor(old self)
  claim @totals_set_aside == old @totals_set_aside

  for _, edit each in @races { each.repair_if_old(edit @next_hold_id) }
}
