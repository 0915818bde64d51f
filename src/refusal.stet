// The two ways that a command is refused.

// A command that's malformed or out of place, which gets BAD. The reason never quotes the client.
pub data Bad { reason: Text }

// A command that can't be carried out, which gets NO. The codes are from RFCs 5530 and 9051.
pub table No      | text: Str {
  wrong_password  | "[AUTHENTICATIONFAILED] Wrong name or password"
  try_later       | "[UNAVAILABLE] Try again later"
  too_big         | "[TOOBIG] That's too large"
  over_quota      | "[OVERQUOTA] There's no room for that"
  out_of_numbers  | "[LIMIT] That folder has used up its message numbers"
  out_of_validity | "[LIMIT] This account has used up its UIDVALIDITY numbers"
  create_first    | "[TRYCREATE] There's no such folder"
  no_such_folder  | "[NONEXISTENT] There's no such folder"
  already_purged  | "[EXPUNGEISSUED] Some of those messages have been purged"
  read_only       | "[READ-ONLY] The folder is open only for reading"
  bad_charset     | "[BADCHARSET (US-ASCII UTF-8)] That charset isn't supported"
  folder_exists   | "[ALREADYEXISTS] That folder already exists"
  bad_folder_name | "[CANNOT] A folder can't have that name"
  under_itself    | "[CANNOT] A folder can't go under itself"
  inbox_stays     | "[CANNOT] INBOX can't be deleted"
  has_subfolders  | "[HASCHILDREN] That folder has others under it"
  unsupported     | "[CANNOT] This server doesn't support that command"
}
