pub fn test_admin() -> Admin { Admin { name: "admin" } }
