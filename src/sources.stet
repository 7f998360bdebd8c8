// Which score a command is asked to print, compare, take from or export.
import ./history { History, StateId, is_state, score_of }

pub type Source = current | edition(Text) | state(StateId)

// This fails if there's no such edition. Whether there's such a state is left to the caller.
pub fn Source.state_in(self, history: History) -> StateId {
  match self {
    :current => history.current
    :edition(name) => history.edition(name)
    :state(id) => id
  }
}

pub fn Source.measures_in(self, history: History) -> List<Text> {
  claim if succeeds { @wanted(history) == result } else { @wanted(history) is none }

  history.score_at(@state_in(history))
}

// The score that was asked for, or none if there's no such edition or state.
spec fn Source.wanted(self, history: History) -> [Text]? {
  id = match self {
    :current => return history.measures
    :edition(name) => try history.editions.get(name)
    :state(given) => given
  }

  if is_state(history.states, id) { score_of(history.states, id) } else { none }
}
