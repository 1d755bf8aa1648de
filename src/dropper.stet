// Removes an upload from the server.
import ./client { Failure, Server }
import ./protocol { UploadName }
import ./refusal { Refusal }

pub fn drop(take server: Server, name: UploadName) {
  server.call(name, work: (connection, target) => {
    connection.send("DROP {target.word()}\n")
    client.expect_reply(edit connection, "OK") catch Failure.refused(code, reason) {
      // The upload was there when it was found, so an earlier try may have dropped it.
      if code != Refusal.missing.name { fail Failure.refused(code, reason) }
    }
  })
}
