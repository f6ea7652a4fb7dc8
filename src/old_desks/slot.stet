// Brings a limit's slot up to date, if an earlier release saved it.
part of slot

// The first releases only saved when a rejected limit was first held.
pub fn Slot.with_rejections_dated(self) -> Slot {
  rejected =
    @rejected.map(hold => Hold { ..hold, rejected_as_of: hold.rejected_as_of else hold.since })
  Slot { ..self, rejected }
}
