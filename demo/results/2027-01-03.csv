benchmark,nanoseconds
parse_json,1300
render_page,5230
sort_rows,482
hash_keys,15.1
