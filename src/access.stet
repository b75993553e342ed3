// Who may see what. Each account is one shop, which sees its own rows and no others.
import server/http
import server/jobs
import server/private_rows { Private, Reader }
import server/saved_state { Tx }
import ./geometry { Setup }
import ./parts { Part }
import ./springback { Material }
import ./state { Job, Learned, Shop, State }
import ./workers { JobKey }

// The shop that some work is for.
pub check Viewer { reader: Reader }

pub fn viewer_for(caller: http.SignedIn<Text>) -> Viewer {
  claim result.reader.owner == caller.id

  Viewer { reader: private_rows.read_as(caller.id) }
}

// The shop that a change is for, which a handler can't set.
pub fn writer_for(tx: Tx) -> Viewer {
  claim result.reader.owner == tx.user_id

  Viewer { reader: private_rows.read_as(tx.user_id) }
}

// The shop that sent a job, for the worker that was handed it.
pub fn worker_for(job: jobs.Job<JobKey>) -> Viewer {
  claim result.reader.owner == job.value.shop

  Viewer { reader: private_rows.read_as(job.value.shop) }
}

pub fn Viewer.shop_id(self) -> Str { @reader.owner }

// Opens a row that was found under the viewer's own key.
pub fn Viewer.open<T: Copy + Owned>(self, stored: Private<T>) -> read T {
  from stored
  claim stored.owner == @reader.owner

  stored.read(@reader) else panic("a row belongs to the shop in its key")
}

// What `open` returns, for proofs. It's none where that would panic.
pub spec fn Viewer.peek<T: Copy + Owned>(self, stored: Private<T>) -> T? { stored.read(@reader) }

pub fn Viewer.shop(self, state: State) -> Shop {
  stored = state.shops.get(@shop_id()) else return Shop {}
  @open(stored)
}

pub fn Viewer.material(self, state: State, name: Str) -> Material? {
  @open(try state.materials.get((@shop_id(), name)))
}

pub fn Viewer.job(self, state: State, id: Str) -> Job? {
  @open(try state.jobs.get((@shop_id(), id)))
}

// A job's parts, in the order that they were sent.
pub fn Viewer.parts(self, state: State, job: Str) -> List<Part> {
  state.parts.all().under((@shop_id(), job)).values().map(stored => @open(stored))
}

pub fn Viewer.part(self, state: State, job: Str, index: Int) -> Part? {
  @open(try state.parts.get((@shop_id(), job, index)))
}

pub fn Viewer.learned_key(self, material: Str, setup: Setup) -> (Text, Text, Setup) {
  (@shop_id(), material, setup.either_way_round())
}

pub fn Viewer.learned(self, state: State, material: Str, setup: Setup) -> Learned? {
  @open(try state.learned.get(@learned_key(material, setup)))
}
