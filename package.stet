stet 55 sha384:26ddffcae810c9e652173bd82c143449b901fbec22662ef3d37be99e9c436ea6b13803723d2f2c6d0cbd96cded67af8a

limits src/main.stet
  may listen on 127.0.0.1:$--console, $--listen
  may read $--images, $BACKUP_SENT
  may edit $--data
  nobody may use saved_state.Tx.skip_proof, saved_state.Tx.rollback, saved_state.Tx.dry_run
  only src/timekeeper may use src/state.State.tick, src/state.State.expire, src/state.State.end_soak
  only src/console may use src/state.State.publish, src/state.State.halt
  only src/console may use src/state.State.pause, src/state.State.resume, src/state.State.set_soak
  only src/fleet may use src/state.State.adopt
  only src/udp, src/console may use src/fleet.device_key
  only src/main may use src/damage.Marks.implement
  only src/udp may use src/answers.answer
  only src/answers may use src/state.State.admit, src/state.State.permit, src/state.State.report

limits src/device/main.stet
  may connect to $--server
  may edit $2
