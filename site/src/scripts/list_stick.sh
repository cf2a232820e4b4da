find . -type f -printf '%s\t%T@\t%P\0' | tr '\r\n\0' '\t\t\n' > ~/stick-listing.txt
