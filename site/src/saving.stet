// What the browser keeps of the game: the records, the unfinished attempts and the latest hill.
import storage
import ./rules/aim { Aims }
import ./rules/attempt { Attempt }
import ./rules/hill { Hill }
import ./rules/hills { hills }
import ./rules/records { Records, Score }
import ./rules/unfinished { Unfinished }

live saved = storage.slot("records", Records {})
live begun = storage.slot("unfinished", Unfinished {})
live latest_hill = storage.slot("hill", hills[0].name)

pub live records = @saved.value

pub fn latest_hill_number() -> Int {
  hills.find_where(hill => hill.name == @latest_hill.value) else 0
}

pub fn keep_latest_hill(hill: Hill) { @latest_hill.set(hill.name) }

pub fn aims_at(hill: Hill) -> Aims { @begun.value.at(hill.name) }

pub fn keep_attempt(attempt: Attempt) {
  (name, aims) = (attempt.game.hill.name, attempt.aims)
  @begun.change(it => it.keep(name, aims))
}

pub fn forget_attempt(attempt: Attempt) {
  (name, aims) = (attempt.game.hill.name, attempt.aims)
  @begun.change(it => it.forget(name, aims))
}

// Puts the attempt's snowman on record, if it has one.
pub fn keep_result(attempt: Attempt) {
  built = attempt.planned else return
  (name, score) = (attempt.game.hill.name, Score { stars: built.stars(), shape: built.shape() })
  @saved.change(it => it.add(name, score))
}
