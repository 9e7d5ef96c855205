stet 56 sha384:658c0ceddce032c2ec93ad0d6c2df790ca35b82e3f3ce2910de0543e517042ed50e513aa28f6096ac7d51be6bb79e9c1

// All that this program may access. If its code needs more, stet check says what to add.
limits src/main.stet
  may listen on ($HOST or 127.0.0.1):($PORT or 8080)
  may connect to $SMTP
  may read $BACKUP_SENT
  // `including` lets an operator link a subfolder to another disk, which they name in MORE_DATA.
  may edit ($DATA or data) including $MORE_DATA
  // A change that did would be left out of the proofs in src/state.stet.
  nobody may use saved_state.Tx.skip_proof
  // The accounts hold the roles and the email addresses. Every export in src/people is for staff.
  only src/people, deps/server may use members.set_role
  only src/people, src/routes, deps/server may use saved_state.Database.members
  only src/people, src/state, deps/server may use members.Members.get, members.Members.list
  only deps/server may use members.Members.by_name, members.Members.any_by_name
  // With these, staff could sign in as a member and change her patterns, or unmake her account.
  only deps/server may use members.set_password, members.set_name, members.remove_account
  // These add accounts. Staff invite people, and nobody signs up by herself.
  only src/people, deps/server may use password_reset.invite, members.add_admin_from_env_with
  only deps/server may use backend.sign_up, backend.sign_up_with_code
  only deps/server may use members.add_account, members.sign_up
  only deps/server may use members.sign_up_and_log_in, members.sign_up_by_name
  only deps/server may use members.sign_up_as_guest, members.sign_up_with_identity

// The sites that the page may load from or send to. It checks each address against this as it runs (stet doc NEEDS, Pages).
limits site
  may connect to self

ui site/
shared share/  // Both the server and the page may import these files, so anyone can read them.
