expect parse("new pump 2 16") == :new("pump", 2, 16)
expect parse("  link\tpump 1 sump  # It drains here.") == :link("pump", 1, "sump")
expect parse("unlink pump 1") == :unlink("pump", 1)
expect parse("write pump 8 4") == :write("pump", 8, 4)
expect parse("read förder") == :read("förder")
expect parse("root pump") == :root("pump")
expect parse("unroot pump") == :unroot("pump")
expect parse("pause") == :pause
expect parse("") is none and parse("  # pause") is none

expect parse("free pump") fails :unknown_step("free")
expect parse("pause now") fails :wrong_operands("pause")
expect parse("link pump 1") fails :wrong_operands("link NAME SLOT TARGET")
expect parse("new pump 1 2 3 4 5") fails :wrong_operands("new NAME LINKS BYTES")
expect parse("new pump -1 0") fails :bad_number("-1")
expect parse("new pump 72057594037927937 0") fails :bad_number(_)
expect parse("new pump 0 99999999999999999999") fails :bad_number(_)
expect parse([0xff]) fails :not_utf8
