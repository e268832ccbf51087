// Marks a device as lost, which is the one change that someone who's leaving can make.
import error
import json { Json }
import server/db { Tx }
import server/http
import ./access { Member }

// A body that has any other field can't be read as one.
pub data LossReport { is_lost: Bool }
pub LossReport is Json

// Any other body gets 403, even one that would get 400 from someone who's staying.
pub fn record(member: Member, edit tx: Tx, device: Int, report: http.Later<LossReport>) {
  is_just_a_loss = report.read().is_lost catch _ { false }
  if not is_just_a_loss { fail error.forbidden() }
  tx.must_change(
    "update {access.devices_to_mark_lost(member)} set is_lost = true where id = {device}"
  )
}
