// Who may sign in to the servers and sessions that the tests start.
import system { FakeDisk }

pub const tokens = """
  ann 2 secret-token-of-ann
  bob 2 secret-token-of-bob
  north/hill 1 secret-token-of-hill
  north/quay 1 secret-token-of-quay
  south/farm 1 secret-token-of-farm
  south/hill 1 secret-token-of-south-hill
  """

pub fn hello(name: Str) -> Text { "HELLO secret-token-of-{name}\n" }

pub fn disk_with_tokens() -> FakeDisk {
  var disk = FakeDisk.new()
  disk.files["tokens"] = copy tokens.bytes
  disk
}
