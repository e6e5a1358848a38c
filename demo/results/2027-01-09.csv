benchmark,nanoseconds
parse_json,1180
render_page,5210
sort_rows,471
hash_keys,12.5
