import system

expect is_picture(each("a.JPG", "b.c.tiff"))
expect not is_picture(each("dates.txt", "jpg"))
expect stem("1998.5/beach 2.jpg") == "beach 2"

expect shown("a\nb\\" + system.decode_file_name([0xe9])) == `a\x0ab\x5c\xe9`
expect sort_key("scan 9") < sort_key("Scan 010")
