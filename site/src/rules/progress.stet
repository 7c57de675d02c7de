// What the browser remembers between visits. The maps are keyed by a tale's id.
import json { Json }
import ./blueprint
import ./tale { Tale }
import ./track { Track }

pub data Progress is Json {
  open_tale: Text = "",
  blueprints: Map<Text, Text> = Map(),
  fewest_rails: Map<Text, Int> = Map(),
}

pub type Medal = untold | told | gold

pub fn Progress.code(self, id: Str) -> Text { @blueprints.get(id) else "" }

pub fn Progress.track(self, tale: Tale) -> Track {
  blueprint.fit(tale, @code(tale.id)) else tale.bare_track()
}

pub fn Progress.record_win(edit self, id: Str, rails: Int) {
  // A longer track never spoils a record.
  claim @fewest_rails.get(id) == min(rails, (old @fewest_rails).get(id) else rails)
  claim every other, record in old @fewest_rails {
    if other != id { @fewest_rails.get(other) == record }
  }

  edit best = @fewest_rails.get_or_insert(id, rails)
  if rails < best { best = rails }
}

pub fn Progress.forget(edit self, id: Str) {
  @blueprints.retain((other, _) => other != id)
  @fewest_rails.retain((other, _) => other != id)
}

pub fn Progress.medal(self, id: Str, gold: Int?) -> Medal {
  rails = @fewest_rails.get(id) else return :untold
  if earns_gold(rails, gold) { :gold } else { :told }
}

pub fn earns_gold(rails: Int, gold: Int?) -> Bool { gold is some(most) and rails <= most }
