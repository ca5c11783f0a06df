import fake_net
import system { FakeDisk }

with fake_net, Fs, Disk, FileInfo, FileControl = FakeDisk.new()

// There are few names, so that a file often gives one of them several tokens.
table Holder | word: Str    | usual_role: Int {
  ann        | "ann"        | 2
  north_hill | "north/hill" | 1
  south_hill | "south/hill" | 1
}

type Role = Int where 0 <= it <= 3

// A line without `other_role` has its holder's usual one, so that many of the files are valid.
data Line { holder: Holder, other_role: Role? }

type Lines = List<Line> where 1 <= it.size <= 5

fn Line.role(self) -> Int { @other_role else @holder.usual_role }

// Who this line alone says that its token is for.
fn Line.caller(self) -> Caller? {
  match (@role(), @holder) {
    (1, :north_hill) => :station(Station { area: "north", name: "hill" })
    (1, :south_hill) => :station(Station { area: "south", name: "hill" })
    (2, _) => :engineer(@holder.word)
    else => none
  }
}

fn token(at: Int) -> Text { "secret-token-number-{at}" }

test "a token signs in as just what its own line says, whatever the other lines are" (
  lines: Lines,
) {
  var file = ""
  for at, line in lines { file.add("{line.holder.word} {line.role()} {token(at)}\n") }
  Fs.files["tokens"] = copy file.bytes

  allowed = load("tokens") catch _ {
    // A file is only refused if some line is for nobody, or two disagree about one name.
    expect lines.any(
      line => line.caller() is none
        or lines.any(other => other.holder == line.holder and other.caller() != line.caller())
    )
    return
  }

  socket = net.listen("127.0.0.1", 0)
  for at, line in lines {
    expected: auth_throttle.Outcome<Caller> = if line.caller() is some(caller) {
      :valid(caller)
    } else {
      :invalid
    }

    expect allowed.identify(socket, token(at)) == expected
  }
}
