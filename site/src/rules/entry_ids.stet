// The form of a link's or a local name's id, which says what that entry began as. These ids are in
// classes' saved webs and copies, so every form here has to go on being read the same way.
//
//     a          It began as a, which is the starter's id for it, or a UUID from when it was typed.
//                A correction keeps the id.
//     a+b        It was added from copies in which a and b said the same, so it began as both.
//     a+b~123    The same, but another version had that id. 123 is a hash of what this one says.
//     a+b~123~   That was taken too. There can be any number of `~` at the end.
//
// Nothing after the first `~` is ever read. Neither mark is in a UUID or in an id of the starter's.
// A living thing's id has no parts.
import ./food_web { Id }

// The id of an entry that began as each of these.
pub fn joining(origins: [Id]) -> Id { origins.join("+") }

// Another id with the same origins.
pub fn set_apart(id: Id, suffix: Str) -> Id { "{id}~{suffix}" }

pub fn origins_in(id: Id) -> List<Id> {
  (joined, _) = id.cut('~')
  joined.split('+').list().map(origin => Id(origin))
}

expect joining(["a"]) == "a" and joining(["a", "b"]) == "a+b"
expect set_apart("a+b", "123") == "a+b~123" and set_apart("a+b~123", "") == "a+b~123~"
expect ["a", "a~123"].all(id => origins_in(id) == ["a"])
expect ["a+b", "a+b~123", "a+b~123~"].all(id => origins_in(id) == ["a", "b"])
