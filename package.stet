stet 55 sha384:26ddffcae810c9e652173bd82c143449b901fbec22662ef3d37be99e9c436ea6b13803723d2f2c6d0cbd96cded67af8a

// All that this program may access. If its code needs more, stet check says what to add.
limits src/main.stet
  may listen on $--listen
  may read $BACKUP_SENT, $--file
  may edit $--data, data, $--out
  may connect to $--server
  nobody may use saved_state.Tx.skip_proof

  // `watch --out FILE` keeps FILE.part, and a limit can't name a file that's beside an option's. So
  // these allow that ending in up to 32 folders. `anything` would also let the server write anywhere.
  may edit /*.part
  may edit /*/*.part
  may edit /*/*/*.part
  may edit /*/*/*/*.part
  may edit /*/*/*/*/*.part
  may edit /*/*/*/*/*/*.part
  may edit /*/*/*/*/*/*/*.part
  may edit /*/*/*/*/*/*/*/*.part
  may edit /*/*/*/*/*/*/*/*/*.part
  may edit /*/*/*/*/*/*/*/*/*/*.part
  may edit /*/*/*/*/*/*/*/*/*/*/*.part
  may edit /*/*/*/*/*/*/*/*/*/*/*/*.part
  may edit /*/*/*/*/*/*/*/*/*/*/*/*/*.part
  may edit /*/*/*/*/*/*/*/*/*/*/*/*/*/*.part
  may edit /*/*/*/*/*/*/*/*/*/*/*/*/*/*/*.part
  may edit /*/*/*/*/*/*/*/*/*/*/*/*/*/*/*/*.part
  may edit /*/*/*/*/*/*/*/*/*/*/*/*/*/*/*/*/*.part
  may edit /*/*/*/*/*/*/*/*/*/*/*/*/*/*/*/*/*/*.part
  may edit /*/*/*/*/*/*/*/*/*/*/*/*/*/*/*/*/*/*/*.part
  may edit /*/*/*/*/*/*/*/*/*/*/*/*/*/*/*/*/*/*/*/*.part
  may edit /*/*/*/*/*/*/*/*/*/*/*/*/*/*/*/*/*/*/*/*/*.part
  may edit /*/*/*/*/*/*/*/*/*/*/*/*/*/*/*/*/*/*/*/*/*/*.part
  may edit /*/*/*/*/*/*/*/*/*/*/*/*/*/*/*/*/*/*/*/*/*/*/*.part
  may edit /*/*/*/*/*/*/*/*/*/*/*/*/*/*/*/*/*/*/*/*/*/*/*/*.part
  may edit /*/*/*/*/*/*/*/*/*/*/*/*/*/*/*/*/*/*/*/*/*/*/*/*/*.part
  may edit /*/*/*/*/*/*/*/*/*/*/*/*/*/*/*/*/*/*/*/*/*/*/*/*/*/*.part
  may edit /*/*/*/*/*/*/*/*/*/*/*/*/*/*/*/*/*/*/*/*/*/*/*/*/*/*/*.part
  may edit /*/*/*/*/*/*/*/*/*/*/*/*/*/*/*/*/*/*/*/*/*/*/*/*/*/*/*/*.part
  may edit /*/*/*/*/*/*/*/*/*/*/*/*/*/*/*/*/*/*/*/*/*/*/*/*/*/*/*/*/*.part
  may edit /*/*/*/*/*/*/*/*/*/*/*/*/*/*/*/*/*/*/*/*/*/*/*/*/*/*/*/*/*/*.part
  may edit /*/*/*/*/*/*/*/*/*/*/*/*/*/*/*/*/*/*/*/*/*/*/*/*/*/*/*/*/*/*/*.part
  may edit /*/*/*/*/*/*/*/*/*/*/*/*/*/*/*/*/*/*/*/*/*/*/*/*/*/*/*/*/*/*/*/*.part
  may edit /*/*/*/*/*/*/*/*/*/*/*/*/*/*/*/*/*/*/*/*/*/*/*/*/*/*/*/*/*/*/*/*/*.part
