expect not is_one_line(each("", " ", "Duke ", "Du\nke", "Du\u{1b}ke"))
