benchmark,nanoseconds
parse_json,1180
render_page,5190
sort_rows,399
hash_keys,12.6
