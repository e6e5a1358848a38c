benchmark,nanoseconds
parse_json,1000
render_page,5200
sort_rows,400
hash_keys,12.5
