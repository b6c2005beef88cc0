// For a test that calls a function directly, with no server.
pub fn fake_member(id: Str) -> Member { Member { id, is_chair: false } }
