benchmark,nanoseconds
parse_json,1010
render_page,5180
sort_rows,480
hash_keys,15
