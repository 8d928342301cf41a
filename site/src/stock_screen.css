.search { flex: none }
