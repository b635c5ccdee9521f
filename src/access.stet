// Who may do what. Handlers don't test the caller themselves.
import ./state { State, Writing }

pub fn may_read(_member: Str, writing: Writing) -> Bool {
  match writing.place {
    :title | :post(_) => true
  }
}

pub fn may_read_id(state: State, member: Str, id: Int) -> Bool {
  state.writings.read(id, writing => may_read(member, writing)) == some(true)
}
