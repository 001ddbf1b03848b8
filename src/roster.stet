// Who may sign in, and as what.
import net
import server/auth_throttle
import server/config
import ./values { Name }

// `number` stands for the role in the file of tokens.
pub table Role | number: Int {
  shop         | 1
  analyst      | 2
  team         | 3
}

pub type Caller { pub readonly name: Name, pub readonly role: Role }

pub type Roster { tokens: config.Tokens, roles: Map<Text, Role> }
  // No broker can be run without the team, so a file that lists none of them has lost lines.
  claim any name: Text { @roles.get(name) == :team }

pub fn load(file: Path) -> Roster {
  tokens = config.tokens_from_file(file)
  var roles = Map<Text, Role>()
  for role in Role.all {
    for name in tokens.names_with(role.number) {
      // A token only gives its owner's name, so a second role would apply to all their tokens.
      if roles.get_or_insert(name, role) != role {
        fail config.exit_error(2, "{name} has more than one role")
      }
    }
  }

  for name in tokens.names() {
    if Name.of(name) is none { fail config.exit_error(2, "{name} isn't a valid name") }
    if not roles.has(name) { fail config.exit_error(2, "{name} needs the role 1, 2 or 3") }
  }

  if not roles.any((_, role) => role is :team) {
    fail config.exit_error(2, "the tokens file lists nobody in the team")
  }

  Roster { tokens, roles }
}

pub fn Roster.names_with(self, role: Role) -> List<Name> {
  @tokens.names_with(role.number).sorted().map(checked_name)
}

pub fn Roster.sign_in(self, socket: net.Conn, token: Str) -> auth_throttle.Outcome<Caller> {
  match auth_throttle.verify_token_text(socket, token, @tokens) {
    :valid(name) => :valid(Caller {
      name: checked_name(name),
      role: @roles.get(name) else panic("load gave every name a role"),
    })
    :invalid => :invalid
    :try_later => :try_later
  }
}

fn checked_name(name: Text) -> Name { Name.of(name) else panic("load checked every name") }
