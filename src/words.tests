expect split("See --help, .tables or /etc/db.conf. -- ok...")
  == ["See", "--help", ".tables", "or", "/etc/db.conf", "ok"]

expect split("user=ann@example.org│cafe\u{301}(語)")
  == ["user", "ann@example.org", "cafe\u{301}", "語"]

expect stem("select(user_i") == "user_i"
expect stem("select ") == ""
