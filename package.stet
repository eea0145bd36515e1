stet 55 sha384:26ddffcae810c9e652173bd82c143449b901fbec22662ef3d37be99e9c436ea6b13803723d2f2c6d0cbd96cded67af8a

// All that this program may access.
limits src/main.stet
  may listen on ($HOST or 127.0.0.1):($PORT or 8080)
  may read $BACKUP_SENT
  // `including` lets an operator link a subfolder to another disk, which they name in MORE_DATA.
  may edit ($DATA or data) including $MORE_DATA
  // No route may read other traders' reports.
  only src/closing may use src/access.unseal
  // Resetting a trader's password would open their reports.
  nobody may use server/members.set_password
  // It covers every account and role, and is only for replacing the admin.
  only src/accounts may use server/members.allowed_by_app
  // Its ids share a counter, so the gaps in a trader's own would count the others' reports.
  nobody may use server/saved_state.Tx.new_id
