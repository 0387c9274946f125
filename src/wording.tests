expect not is_detail("Backported to 1.4.7 (for security only).", :added)
expect not is_detail("Named differently in earlier releases.", :moved)
