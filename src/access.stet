// Who may use a file, and how a copy is made as private as the file that it came from.
import file_details
import io
import system { FsError }
import unix { FileControl, FileInfo }

const acl_attribute = "system.posix_acl_access"

// Bits for reading, writing and running, as in one digit of a mode.
type Rights = u8 where it <= 7
const read_and_write: Rights = 6
const all_rights: Rights = 7

// In a file that has an access control list, `for_group` is the most that its entries can give.
pub data Access {
  owner: Int,
  group: Int,
  acl: List<u8>,  // This is empty if there's none.
  for_owner: Rights,
  for_group: Rights,
  for_others: Rights,
}

// The disk wouldn't give a copy permissions as narrow as it needs.
pub data Exposed {}

spec data Person { user: Int, groups: List<Int> }

// What Linux lets this person do. `entry` is what the file's ACL gives them, if it covers them.
spec fn Access.rights(self, person: Person, entry: Rights?) -> u8 {
  if person.user == @owner { return @for_owner }
  if @acl.is_empty() or @for_group == 0 {
    return if person.groups.has(@group) { @for_group } else { @for_others }
  }

  if entry is some(given) { given & @for_group } else { @for_others }
}

// Apart from its owner, nobody has one of these rights to this file that they lack to the other.
spec fn Access.is_as_private(self, other: Access, rights: Rights) -> Bool {
  every person: Person, entry: Rights?, other_entry: Rights? {
    if person.user != @owner
        and (entry == other_entry or @acl != other.acl or @group != other.group) {
      (@rights(person, entry) & rights & ~other.rights(person, other_entry)) == 0
    }
  }
}

// Takes away each right that could let in someone whom `limit` keeps out.
fn Access.narrowed(take self, limit: Access) -> Access {
  claim result.is_as_private(limit, all_rights) and result.is_as_private(old self, all_rights)

  var for_group = limit.for_group, for_others = limit.for_others

  // With another group or list, there's no telling who was in the group and who among the others.
  if @group != limit.group or @acl != limit.acl {
    for_group = if limit.acl.is_empty() { for_group & for_others } else { 0 }
    for_others = for_group
  }

  // A former owner is now one or the other.
  for_anyone: Rights = if @owner == limit.owner { all_rights } else { limit.for_owner }
  for_group &= @for_group & for_anyone
  for_others &= @for_others & for_anyone

  // Linux ignores a list whose entries can give nothing, even those that shut someone out.
  if for_group == 0 and not @acl.is_empty() { for_others = 0 }
  Access { ..self, for_owner: @for_owner & limit.for_owner, for_group, for_others }
}

// What a copy that has this owner and group should allow. `replaced` is an empty file at its name.
fn plan(source: Access, replaced: Access?, owner: Int, group: Int) -> Access {
  claim result.is_as_private(source, all_rights)
  claim if replaced is some(empty) { result.is_as_private(empty, all_rights) }
  claim result.owner == owner and result.group == group
  claim (result.for_owner & read_and_write) == read_and_write

  // It takes nothing away without a reason.
  claim if replaced is none
      and owner == source.owner
      and group == source.group
      and (source.acl.is_empty() or source.for_group > 0) {
    result == Access { ..source, for_owner: source.for_owner | read_and_write }
  }

  acl: List<u8> = if group == source.group { source.acl } else { [] }
  var planned = Access { ..source, owner, group, acl }.narrowed(source)
  if replaced is some(empty) { planned = planned.narrowed(empty) }
  Access { ..planned, for_owner: planned.for_owner | read_and_write }
}

// Nobody but its owner can read or write it who can't do so with the other.
fn Access.is_within(self, limit: Access) -> Bool {
  claim if result { @is_as_private(limit, read_and_write) }

  allowed = @narrowed(limit)
  (((@for_group ^ allowed.for_group) | (@for_others ^ allowed.for_others)) & read_and_write) == 0
}

fn Access.mode(self) -> Int {
  Int(@for_owner) * 64 + Int(@for_group) * 8 + Int(@for_others)
}

pub fn of(file: io.File) -> Access {
  found = file_details.metadata_of(file)
  acl: List<u8> = match FileInfo.get_attribute(file.handle, acl_attribute) {
    :ok(bytes) => without_mode(bytes)
    :failed(:missing | :unsupported) => []
    :failed(reason) => fail file.error(reason)
  }

  Access {
    owner: found.user,
    group: found.group,
    acl,
    for_owner: Rights(found.mode / 64 % 8),
    for_group: Rights(found.mode / 8 % 8),
    for_others: Rights(found.mode % 8),
  }
}

// An ACL has 4 bytes of version, and then entries of 8 that start with a tag and the rights. Those
// for the owner, the mask and the others repeat the mode. With them cleared, setting the list lets
// nobody in until the mode is set too.
fn without_mode(take acl: List<u8>) -> List<u8> {
  for at in 4..acl.size - 7 by 8 {
    if acl.le16(at) is some(0x01 | 0x10 | 0x20) { acl[at + 2] = 0 }
  }

  acl
}

// This user or this disk can't make such a change.
fn is_refusal(reason: FsError) -> Bool { reason is :denied | :unsupported | :invalid }

// Gives a file that this user has just made the group and permissions of `source`, as far as `plan`
// allows.
pub fn give(file: io.File, source: Access, replaced: Access?) {
  claim if succeeds {
    last of(_) returned given and given.is_as_private(source, read_and_write)
  }

  try_to_set(file, group: source.group)

  // If the store's owner made the empty file, and can read and write both, the copy stays theirs.
  // Only root can do that for them. Nobody else is given it, since an owner can let themselves in.
  if replaced is some(empty)
      and empty.owner == source.owner
      and (empty.for_owner & source.for_owner & read_and_write) == read_and_write {
    try_to_set(file, user: source.owner)
  }

  made = of(file)
  var planned = plan(source, replaced, made.owner, made.group)

  // This also removes a list that the file has inherited from its folder.
  if planned.acl != made.acl
      and FileControl.set_attribute(file.handle, acl_attribute, planned.acl) is :failed(reason) {
    if not is_refusal(reason) { fail file.error(reason) }
    planned = Access { ..planned, for_group: 0, for_others: 0 }
  }

  try_to_set(file, mode: planned.mode())

  // Some disks give every file one mode, whatever is asked for.
  if not of(file).is_within(source) { fail Exposed {} }
}

fn try_to_set(file: io.File, mode: Int? = none, user: Int? = none, group: Int? = none) {
  file_details.set_metadata(file, mode: mode, user: user, group: group) catch failure {
    if not is_refusal(failure.reason) { fail failure }
  }
}
