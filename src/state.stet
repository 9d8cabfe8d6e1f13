// What the server has saved, and how each request changes it.
import server/saved_state
import server/store
import /share/block { Block, Slices }
import /share/code { Run }
import /share/wire { Answer, Request, UploadKey }
import ./reception { Reception }

const first_slices = 12

// A file that's on its way. Its blocks are accepted in order.
data Upload { next_block: u16 = 0 }

pub type State {
  uploads: store.Table<UploadKey, Upload> = store.Table(),
  blocks: store.Table<(UploadKey, u16), Block> = store.Table(),

  // An upload's next block, once some of it has been heard.
  receptions: store.Table<UploadKey, Reception> = store.Table(),
}

pub State is store.Tables

pub const database = saved_state.Database<State>.new()

pub State is saved_state.Stored {
  fn rules(_before: State, _after: State, edit _tx: saved_state.Tx) {}
}

// Takes in a request, and returns what the radio should do next.
pub fn State.answer(edit self, request: Request) -> Answer {
  key = request.upload
  if not @uploads.has(key) { @uploads.insert(key, Upload {}) }

  // Parity for any other block is a late copy, or else it wasn't asked for.
  if request.parity is some(parity) and parity.block == @next_block(key) {
    if @attempt(key, parity.slices) is some(decoded) { @accept(key, decoded) }
  }

  if @next_block(key) == key.block_count { return :received }
  :send(@next_block(key), @wanted_slices(key))
}

fn State.next_block(self, key: UploadKey) -> u16 {
  @uploads.get(key)?.next_block else panic("the upload has begun")
}

fn State.wanted_slices(self, key: UploadKey) -> Run {
  @receptions.get(key)?.more() else Run { first: 0, count: first_slices }
}

fn State.attempt(edit self, key: UploadKey, heard: Slices) -> Block? {
  var reception = @receptions.get(key) else Reception.new()
  decoded = reception.attempt(heard)
  @receptions.put(key, reception)
  decoded
}

fn State.accept(edit self, key: UploadKey, take decoded: Block) {
  number = @next_block(key)
  @blocks.insert((key, number), decoded)
  @uploads.put(key, Upload { next_block: number + 1 })
  @receptions.remove(key)
}
