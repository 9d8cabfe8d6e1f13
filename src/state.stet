// What the server has saved, and how each request changes it.
import server/saved_state
import server/store
import /share/wire { Answer, Request, UploadKey }

// A file that's on its way. Its blocks are accepted in order.
data Upload { next_block: u16 = 0 }

pub type State { uploads: store.Table<UploadKey, Upload> = store.Table() }

pub State is store.Tables

pub const database = saved_state.Database<State>.new()

pub State is saved_state.Stored {
  fn rules(_before: State, _after: State, edit _tx: saved_state.Tx) {}
}

// Takes in a request, and returns what the radio should do next.
pub fn State.answer(edit self, request: Request) -> Answer {
  key = request.upload
  if not @uploads.has(key) { @uploads.insert(key, Upload {}) }
  upload = @uploads.get(key) else panic("the upload has begun")
  :send(upload.next_block)
}
