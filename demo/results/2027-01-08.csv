benchmark,nanoseconds
parse_json,1185
render_page,5200
sort_rows,472
hash_keys,12.4
