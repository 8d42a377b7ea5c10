pub table Role | title: Str {
  manager      | "Account manager"
  chief        | "Workshop chief"
  admin        | "Administrator"
}
