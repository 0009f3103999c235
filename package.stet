stet 55 sha384:26ddffcae810c9e652173bd82c143449b901fbec22662ef3d37be99e9c436ea6b13803723d2f2c6d0cbd96cded67af8a

// All that this program may access. If its code needs more, stet check says what to add.
limits src/main.stet
  may listen on ($HOST or 127.0.0.1):($PORT or 8080)
  may read $BACKUP_SENT
  // `including` lets an operator link a subfolder to another disk, which they name in MORE_DATA.
  may edit ($DATA or data) including $MORE_DATA
  // Some of `State.rules` are only proved, so no change may skip that.
  nobody may use saved_state.Tx.skip_proof
  // Routes go through src/access, which lets only a project's members in.
  only src/access may use saved_state.Database.read, saved_state.Database.write
  only src/access may use saved_state.Database.state, saved_state.Database.change, saved_state.Database.watch
  only src/access, src/contents may use src/access.member
  // The join code's text stays in one module.
  only src/joining may use settings.Secret.expose
  // The library has many ways to make an account, and only the one that `POST /join` takes is open.
  only src/accounts may use members.sign_up_by_name
  nobody may use server/members except members.sign_up_by_name, members.log_in_by_name, members.log_out, members.identify_caller, members.Members.get, members.Members.any_by_name
  nobody may use server/password_reset, server/social_login
