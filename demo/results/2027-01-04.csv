benchmark,nanoseconds
parse_json,1295
render_page,6900
sort_rows,479
hash_keys,15
