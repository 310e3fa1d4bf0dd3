#!/bin/sh
# A stand-in for a slow appraiser. It's given a tag and a category, and prints a price.
sleep 20
if [ "$2" = jewellery ]; then echo 75.00; else echo 8.50; fi
