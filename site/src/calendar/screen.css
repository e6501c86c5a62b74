header { flex-wrap: nowrap }
.actions { flex: none }
