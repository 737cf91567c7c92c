// Whether people can create their own accounts. They can't, since the reports say where animals
// roost, and a stranger's false "empty" could open a window.
pub const anyone_may_join = false
