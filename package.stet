stet 55 sha384:26ddffcae810c9e652173bd82c143449b901fbec22662ef3d37be99e9c436ea6b13803723d2f2c6d0cbd96cded67af8a

// All that this program may access. If its code needs more, stet check says what to add.
limits src/main.stet
  may listen on ($HOST or 127.0.0.1):($PORT or 8080)
  may read $BACKUP_SENT
  // `including` lets an operator link a subfolder to another disk, which they name in MORE_DATA.
  may edit ($DATA or data) including $MORE_DATA
  // So every change has its rules proved, and one that answers 2xx has been saved.
  nobody may use saved_state.Tx.skip_proof, saved_state.Tx.rollback, saved_state.Tx.dry_run
  // The rules go by who the caller is, so no code may take over an account or act in its name.
  nobody may use members.set_password, saved_state.Tx.act_for
  // A new password has to end every earlier token, including the one that was sent.
  nobody may use members.keep_session_after_new_password
  // Rows keep their people's names, and a name that came free could be taken by someone else.
  nobody may use members.set_name, members.change_name, members.remove_account, members.delete_account
