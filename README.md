# Instant Folder Sizes

A simulated file system that keeps recursive totals in every folder's record, so finding what fills a huge volume takes few reads.
