// Finds whose token a request came with.
part of access

// The first migration adds this manager, whose token is the setting ADMIN_TOKEN.
pub const admin_id = 1

// Whose token a request came with. The admin's isn't stored, and so has no hash.
pub type Credential { staff_id: Int, token_hash: List<u8>? = none }

fn Credential.account_id(self) -> Text { "{@staff_id}" }

data TokenOwner is Row { id: Int }

// This runs before a request's body has arrived, so the token may have ended by the time of its
// transaction. That checks it again, and reads the role.
pub fn sign_in(request: http.SignInRequest, admin_token: keys.Key) -> auth.SignIn<Credential> {
  proof = auth.verify_key("ADMIN_TOKEN", request.bearer(), admin_token) catch e {
    return auth.key_unavailable(e)
  }

  if proof is not none {
    return auth.by_proof_lookup_with_id(
      proof,
      _ => :found(Credential { staff_id: admin_id }, 0),
      admin => admin.account_id(),
    )
  }

  auth.by_hash_with_id(request.bearer(), find_token, found => found.account_id())
}

fn find_token(take hash: [u8; 32]) -> auth.LookupResult<Credential> {
  owner = Staff.whole().find_by_token<TokenOwner>("token_hash", hash) else return :unknown
  :found(Credential { staff_id: owner.id, token_hash: copy hash[..] }, 0)
}
