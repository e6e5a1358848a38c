benchmark,nanoseconds
parse_json,1310
render_page,5210
sort_rows,401
hash_keys,15.2
