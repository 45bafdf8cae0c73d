// Who may do what. Handlers don't test the caller themselves.
import error
import server/http
import server/saved_state { Tx }
import ./state { Post, State }

// Who is asking. Their post is looked up for each request, so losing it takes effect at once.
pub check Viewer { id: Text, post: Post? }

pub fn viewer_for(state: State, caller: http.SignedIn<Text>) -> Viewer {
  Viewer { id: caller.id, post: state.posts.get(caller.id) }
}

// Who a change is for. Use this inside a change, so that a proof of the rules knows it too.
pub fn writer_for(state: State, tx: Tx) -> Viewer {
  Viewer { id: tx.user_id, post: state.posts.get(tx.user_id) }
}

pub fn Viewer.must_be_registrar(self) {
  if @post is not some(:registrar) { fail error.forbidden("only a registrar may do that") }
}

// Registrars can't change their own posts, so there's always one left.
pub fn Viewer.must_manage(self, member: Str) {
  @must_be_registrar()
  if member == @id { fail error.forbidden("you can't change your own post") }
}
