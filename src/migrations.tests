// Tests the upgrade from `DropV1`, on a data folder that a build of that time saved.
import server/scenarios { start }
import /test/requests { insert, ok }
import ./main { with_server }
import ./scenes/helpers { blame_of, read_row, send, speak }

with scenarios

// The folder has no rows. Version 1 creates "users", with "id" int32 and "plan" text(10)?, whose
// default is "free", and 2 drops "plan" with a fill of null. Version 3 creates "people", with
// "name" text(10), "n" int8 and "b" bool. Versions 4 and 5 drop "n" with 0 and "b" with false, 6
// splits "name" at a space, and 7 drops "last" with "(no value)".
const saved_state_0: [u8] = embed "drop_v1_data/state.0"
const saved_state_1: [u8] = embed "drop_v1_data/state.1"

test "the drops that an earlier build saved behave as they did, and there a null was no fill" {
  files: List<(Str, [u8])> = [("data/state.0", saved_state_0), ("data/state.1", saved_state_1)]
  with_server(files, () => {
    for key in ["a", "b"] {
      for version in [1, 2] { speak("{key}{version}", version, ["users"]) }
      for version in [3, 5, 7] { speak("{key}{version}", version, ["people", "users"]) }
      expect send("{key}2", insert("users", key, `{"id":1}`)) == ok
      expect read_row("{key}1", "users", key) == `{"id":1,"plan":"free"}`

      expect blame_of(send("{key}7", insert("people", key, `{"first":""}`))) == ("unfaithful", 6)
      expect send("{key}5", insert("people", key, `{"name":"Bo"}`)) == ok
      expect read_row("{key}3", "people", key) == `{"name":"Bo","n":0,"b":false}`
      start([])
    }
  })
}
