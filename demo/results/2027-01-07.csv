benchmark,nanoseconds
parse_json,1175
render_page,5220
sort_rows,470
hash_keys,12.5
