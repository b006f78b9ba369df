// Who may see and do what. Everyone who can sign in works in admissions, and may read everything.
import calls
import server/backend { Tx }
import ./roles { Role }

// What an admissions officer may not do.
pub table Duty | wording: Str {
  set_places   | "set the places"
}

// An admin can do all that the registrar can.
pub fn is_registrar(rank: Int) -> Bool { rank >= Role.registrar.rank() }

pub fn check_registrar(tx: Tx, duty: Duty) {
  if not is_registrar(tx.role) {
    fail calls.forbidden("Only the registrar can {duty.wording}.")
  }
}
