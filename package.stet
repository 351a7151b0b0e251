stet 55 sha384:26ddffcae810c9e652173bd82c143449b901fbec22662ef3d37be99e9c436ea6b13803723d2f2c6d0cbd96cded67af8a

// All that this program may access.
limits src/main.stet
  may listen on ($HOST or 127.0.0.1):($PORT or 8080)
  may read $BACKUP_SENT
  // `including` lets an operator link a subfolder to another disk, which they name in MORE_DATA.
  may edit ($DATA or data) including $MORE_DATA
  only src/islands may use src/clocks.Timepiece.secret_fault
  only src/state may use src/game.Game.spoil_target
  // These give away the true time: a lighthouse starts out exactly right, enough new islands would
  // average to it, and a night can be played out on a copy of a game.
  only src/state may use src/game.Game.new_lighthouse, src/game.Game.end_day
  only src/playing may use src/game.Game.new_island
  only src/nights may use src/state.State.end_day
  only src/hosting_key may use settings.Secret.expose
  only src/accounts may use members.remove_account
  nobody may use saved_state.Tx.skip_proof
