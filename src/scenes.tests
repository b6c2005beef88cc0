// The small club that the scenes are played in.
import server/scenarios { TestClient }
import ./chairing
import ./habits
import ./people { invited }

// Cleo chairs, Ann speaks, and Bo and Di listen. `rushing` and `notes` are the ids of Ann's habits.
pub data Club {
  cleo: TestClient,
  ann: TestClient,
  bo: TestClient,
  di: TestClient,
  cleo_id: Text,
  ann_id: Text,
  bo_id: Text,
  rushing: Text,
  notes: Text,
}

pub fn new_club() -> Club {
  ((cleo, cleo_id), (ann, ann_id)) = (invited("cleo", :chair), invited("ann"))
  ((bo, bo_id), (di, _)) = (invited("bo"), invited("di"))
  rushing = ann.send(Server.habits.choose("Rushing", "I forget to pause."))
  notes = ann.send(Server.habits.choose("Staring at notes", ""))
  Club { cleo, ann, bo, di, cleo_id, ann_id, bo_id, rushing, notes }
}

// Opens a talk for Ann, and returns its id.
pub fn Club.open(self, title: Str = "Bees") -> Text {
  @cleo.send(Server.chairing.open(@ann_id, title))
}

pub fn Club.close(self, talk: Str) { @cleo.send(Server.chairing.close(talk)) }
