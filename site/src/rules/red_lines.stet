// What each side can live with. Being exactly on a line doesn't cross it.
import ./money { Amount }
import ./risk { Chance }
import ./run { Side }

// One side's two red lines. Each is none while it's blank.
pub data Limits { most_loss: Amount? = none, most_chance: Chance? = none }

pub data RedLines { company: Limits = Limits {}, venue: Limits = Limits {} }

pub fn RedLines.of(self, side: Side) -> Limits {
  match side {
    :company => @company
    :venue => @venue
  }
}

pub fn RedLines.with_limits(self, side: Side, limits: Limits) -> RedLines {
  claim every other: Side {
    result.of(other) == if other == side { limits } else { @of(other) }
  }

  match side {
    :company => RedLines { ..self, company: limits }
    :venue => RedLines { ..self, venue: limits }
  }
}
